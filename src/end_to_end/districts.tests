// The districts that several topics share.
import ./harness { District, grid }

// The embankment is the west column. The hollow in the north-east is behind ground that's higher
// than the river.
pub const basin = District {
  ground: grid("""
    -9999 1   1.5 5 0
    -9999 1   1.5 5 5
    -9999 0.5 1.5 2 4
    """),
  river: "hour,level\n0,2\n3,3\n6,3\n",
  places: """
    name,kind,x,y
    Hollow,village,450,250
    Lowpara,village,150,50
    Island,village,150,250
    Bazar,village,350,150
    School,shelter,450,50
    """,
  roads: """
    name,from,to,level,via
    Ridge path,Hollow,School,,
    Causeway,Lowpara,School,2.5,
    Field path,Lowpara,Bazar,,150 150
    Bazar road,Bazar,School,,450 150
    """,
}

// The school is on low ground beside the breach, at the end of a causeway that stays dry.
pub const low_shelter = District {
  ground: grid("1 1 4"),
  places: "name,kind,x,y\nHome,village,250,50\nSchool,shelter,150,50\n",
  roads: "name,from,to,level\nCauseway,Home,School,4\n",
  breach: "50,40,50,60",
}
