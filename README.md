# mismatch

Works out which ordinary mishap turned a file into one that fails its checksum, and undoes the damage when it can.
