#!/bin/sh
# A program that adds the package proves some of its claims again, without the help of proofs/found/.
# This checks that it can. Run it from the project's top. It takes a few minutes.
exec sh test/added.sh --prove
