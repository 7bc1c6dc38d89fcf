#!/bin/sh
# Runs test/night.py with as many files as one disk may carry, and a large file of 16 GiB. It needs
# about 20 GB of free space. Usage: slow/full_disk.sh PROGRAM [PORT]
set -e
script=$(realpath "$(dirname "$0")/../test/night.py")
program=$(realpath "$1")
folder=$(mktemp -d)
trap 'rm -rf "$folder"' EXIT
cd "$folder"
PROGRAM=$program PORT=${2:-8099} FILES=100000 LARGE_MIB=16384 "$script"
