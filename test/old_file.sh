#!/bin/sh
# Starts the laptop program with a FILE that's already there. Only the whole lesson replaces it.
. test/common.sh

build test/prompter.c
make_lesson 4300

echo "The class has no laptop with its number"
echo old >desk/copy2
start_teacher 2 60
start_laptop 2
expect_exit laptop2 1
expect_lines laptop2.err "laptop: the class has no laptop 2"
expect_lines desk/copy2 old
interrupt teacher

echo "It gets three of the four blocks, and then the last"
echo old >desk/copy0
start_laptop 0
prompt "lacks 4, asks for 0 1 2 3" 0 1 2
prompt "lacks 1, asks for 3"
expect_lines desk/copy0 old
prompt "lacks 1, asks for 3" 3
prompt confirms
expect_copy 0
