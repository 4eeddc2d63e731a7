#!/bin/sh
# Builds the library, and then builds and runs each C++ program. It runs in the package's folder.
set -e

stet build --lib c bucket.stet -o dist/c
cc -O2 -c dist/c/bucket_rt.c -o dist/bucket_rt.o
for program in tests demo full_page; do
  c++ -std=c++17 -O2 -Wall -Wextra -fvisibility=hidden -Idist/c "hosts/cpp/$program.cpp" \
    dist/bucket_rt.o dist/c/libbucket.a -pthread -o "dist/$program"
  (cd dist && "./$program")
done
