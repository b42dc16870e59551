#!/bin/sh
# Runs test/full_shop.py and test/full_order_book.py with every job and order as large as is allowed.
# The server then needs about two gigabytes of memory. Run it in an empty folder, with PROGRAM and
# PORT set.
set -e
"$(dirname "$0")/../test/full_shop.py" largest
rm -r data
"$(dirname "$0")/../test/full_order_book.py" largest
