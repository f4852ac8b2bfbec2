# Skaldic Verse Meter Check

An HTTP service that tests Old Norse stanzas against scholars' stored metrical rules, and ranks the readings of different manuscripts by how well they fit.
