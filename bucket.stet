// A paint bucket for hand-drawn line art, for a paint program in C++ to call.
