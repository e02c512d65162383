// The heights of the ground that a GPS survey measured.
import ./measures { Coordinate, Height }

pub data Shot { east: Coordinate, north: Coordinate, ground: Height }
