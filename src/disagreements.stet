// Claims that are in the same words, but differ on how a source knows them.
