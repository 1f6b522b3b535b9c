// The town that a first visit shows. Its river has no bridge in the south, so Gran's is near Home
// on paper and far from it in time. Nothing leads to the hermit.
import ../map/trail
import ./link { Link, Minutes, Mode }
import ./name { Name }
import ./town { Brush, Coordinate, Spot, Stroke, Symbol, Town }

table Landmark | title: Name    | symbol: Symbol | x: Coordinate | y: Coordinate {
  home         | "Home"         | :house         | -140          | 180
  cafe         | "Corner Café"  | :cup           | -280          | 80
  west         | "West Station" | :station       | -340          | -70
  market       | "Market"       | :shop          | -120          | -30
  clock        | "Clock Tower"  | :tower         | 80            | -50
  east         | "East Station" | :station       | 270           | -120
  office       | "Office"       | :office        | 410           | -20
  school       | "School"       | :book          | 210           | 80
  harbor       | "Harbor"       | :anchor        | 380           | 190
  gran         | "Gran's"       | :heart         | 50            | 210
  park         | "Beacon Park"  | :tree          | -170          | -220
  hermit       | "Hermit's Hut" | :house         | 420           | -230
}

const ways: List<(Landmark, Landmark, Mode, Minutes)> = [
  (:home, :cafe, :walk, 8),
  (:cafe, :west, :walk, 7),
  (:home, :market, :bus, 11),
  (:west, :market, :walk, 12),
  (:market, :clock, :walk, 9),
  (:west, :east, :train, 16),
  (:clock, :east, :walk, 13),
  (:east, :office, :walk, 7),
  (:clock, :school, :bus, 8),
  (:school, :harbor, :bus, 9),
  (:office, :harbor, :walk, 13),
  (:school, :gran, :walk, 9),
  (:west, :park, :walk, 12),
]

const scenery: List<(Brush, List<(Coordinate, Coordinate)>)> = [
  (
    :river,
    [
      (50, -260), (20, -210), (10, -140), (-25, -60), (5, 30), (-30, 110), (-55, 190), (-30, 280),
      (-45, 340),
    ],
  ),
  (:woods, [(110, -190), (190, -200)]),
  (:hills, [(-330, -200), (-260, -250), (-90, -275), (-50, -230)]),
  (:hills, [(150, -280), (330, -250)]),
  (:woods, [(-260, -170), (-200, -150), (-90, -170)]),
  (:woods, [(-440, 20), (-400, 130), (-330, 200), (-220, 250)]),
  (:woods, [(-380, 60), (-310, 160)]),
  (:woods, [(120, 260), (210, 220), (290, 250)]),
  (:woods, [(360, -170), (460, -130)]),
  (:houses, [(-240, 10), (-180, 70), (-80, 90)]),
  (:houses, [(70, 30), (100, 110)]),
  (:houses, [(180, -20), (300, -10), (320, 90)]),
  (:houses, [(-440, -70), (-400, -140)]),
]

pub const sample = build()

fn build() -> Town {
  var built = Town()
  {
    for it in Landmark.all {
      built.add_place(it.title, it.symbol, Spot { x: it.x, y: it.y })
    }

    for (from, to, mode, minutes) in ways {
      built.add_link(Link(Int(from), Int(to), mode, minutes))
    }

    for (brush, bends) in scenery {
      var spots = List<Spot>()
      for (x, y) in bends { trail.extend(edit spots, Spot { x, y }) }
      built.add_stroke(Stroke { brush, spots })
    }
  } catch _ {
    panic("the sample breaks a rule of towns")
  }

  built
}
