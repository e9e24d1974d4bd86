# Height Survey Loops

A full-screen terminal program for planning and adjusting a leveling network.
