
689191372 11996 8 4 8230
