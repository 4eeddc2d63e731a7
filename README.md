# Paint Bucket for Sketchy Lines

A paint bucket for hand-drawn line art, as a library for C++. SPEC.md has the brief.
