# weekpaint

A package for painting repeating weekly hours with drags or keys. SPEC.md describes it.
