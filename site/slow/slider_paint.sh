#!/bin/sh
# Reads screenshots taken at both ends of the slider. Run it from site/.
cd .. && exec stet test --browser --scripts site/src/slider_paint.tests
