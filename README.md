# Keeping Only the Bends

A plant data collector that stores only the points needed to redraw each signal within a tolerance.
