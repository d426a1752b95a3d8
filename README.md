# Message Race Sketchbook

Draw messages between processes on a sequence chart, in the terminal, and see which arrivals could
happen in a different order from the one drawn.
