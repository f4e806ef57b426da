# abut

Divides a frame into rectangles from a rough sketch of positions. See SPEC.md.
