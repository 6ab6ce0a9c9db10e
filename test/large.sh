#!/bin/sh
# Runs shoot.py on 8,000 pairs and a 24-megapixel photo. It runs in an empty folder.
exec "$(dirname "$0")/shoot.py" 8000 6000 4000
