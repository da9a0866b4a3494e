# outlines

Unfolds a structure with shared nodes and loops into a finite outline.
