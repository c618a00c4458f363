#!/bin/sh
# README.md's first example can be released, and prints what README.md shows.
. test/helpers/importer.sh
. test/helpers/readme.sh

readme_blocks stet 'fn main(' | release
readme_blocks text | expect_output
