# Stretch Tent Puddle Finder

A web page, written in Stet, that shows where the rain will pool on a stretch tent and where it will pour off.
