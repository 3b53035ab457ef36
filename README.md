# Map Tile Contact Stitcher

Traces the geologic contacts in a map's tiles, and joins them across the seams. See SPEC.md.
