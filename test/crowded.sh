#!/bin/sh
# A smaller run of slow/crowded.py. With fewer posts, a search from one end only would pass.
exec "$(dirname "$0")"/../slow/crowded.py 16000
