#!/bin/sh
# The tests only see words that go through the easel. A claim can't name the browser's own calls, so
# this looks for any that go round it.
writers=$(grep -rl --include='*.stet' 'fill_text' site/src)
[ "$writers" = site/src/paint/easel.stet ] && exit 0
echo "Only the easel may call fill_text, but these do:" $writers
exit 1
