# Watershed Clearing Cap

An HTTP service that limits how much of each watershed may be open ground at once, counting
harvests, roads and fires less as the forest regrows.
