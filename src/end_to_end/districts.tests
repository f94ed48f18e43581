// The districts that several topics share.
import ./harness { District, grid }

// The embankment is the west column. The hollow in the north-east is behind ground that's higher
// than the river.
pub const basin = District {
  ground: grid("""
    -9999 1   1.5 5 0
    -9999 1   1.5 5 5
    -9999 0.5 1.5 2 4
    """),
  river: "hour,level\n0,2\n3,3\n6,3\n",
  places: """
    name,kind,x,y
    Hollow,village,450,250
    Lowpara,village,150,50
    Island,village,150,250
    Bazar,village,350,150
    School,shelter,450,50
    """,
  roads: """
    name,from,to,level,via
    Ridge path,Hollow,School,,
    Causeway,Lowpara,School,2.5,
    Field path,Lowpara,Bazar,,150 150
    Bazar road,Bazar,School,,450 150
    """,
}

// The school is on low ground beside the breach, at the end of a causeway that stays dry.
pub const low_shelter = District {
  ground: grid("1 1 4"),
  places: "name,kind,x,y\nHome,village,250,50\nSchool,shelter,150,50\n",
  roads: "name,from,to,level\nCauseway,Home,School,4\n",
  breach: "50,40,50,60",
}

// The land slopes up to the east, which stays dry.
pub fn slope(place_rows: Str, road_rows: Str) -> District {
  heights = """
    1.2 1.4 1.7 2.0 4 5
    1   1.1 1.3 1.6 4 5
    1.3 1.5 1.8 2.2 4 5
    """
  District {
    ground: grid(heights, cell_metres: 500),
    river: "hour,level\n0,3\n12,3\n",
    places: "name,kind,x,y,people\n{place_rows}",
    roads: "name,from,to,level,via\n{road_rows}",
    breach: "100,700,100,800",
  }
}

// How the slope's report begins, whatever its places and roads are.
pub const slope_water = """
  In 12:00 hours, 3.00 km² went under, to at most 2.00 m.

  Water                       m³      units
  entered              4,629,492  1,851,797
  remains              4,474,990  1,789,996
  left by the breach     154,503     61,801
  left over the edges          0          0


  """

// Home has a short road that closes early, and a long one that closes late. Hilltop stays dry.
pub const two_ways_home = slope(
  """
    Home,village,1750,1250,1200
    Hilltop,village,2750,1250,400
    Bend,junction,1750,250,
    College,shelter,2750,750,
    """,
  """
    Low lane,Home,College,,1750 750
    High road,Home,Bend,2.4,
    High road,Bend,College,,2750 250
    Hill path,Hilltop,College,,
    """,
)

// Flat land, with Home in the middle of it and School on the ridge in the east.
pub const field = District {
  ground: grid("1 1 1 1 1 9\n".repeat(3)),
  places: "name,kind,x,y\nHome,village,250,150\nSchool,shelter,550,150\n",
}
