// A survey's file, which is JSON.
import io
import json { Json }
import sha256
import ./grid { Coordinate, Square }
import ./network { Height }
import ./survey { Accuracy, Distance, Refusal, Survey }

type Point = (Coordinate, Coordinate)

data SavedMarker { name: Text, at: Point, height: Height? = none }
data SavedRun { route: List<Point>, rise: Height? = none, meters: Distance? = none }

data Saved {
  square_meters: Distance,
  accuracy: Accuracy,
  roads: List<Point>,
  markers: List<SavedMarker>,
  runs: List<SavedRun>,
}

Saved is Json { is_saved = true }

fn point(square: Square) -> Point { (square.x, square.y) }
fn square_at(at: Point) -> Square { Square { x: at.0, y: at.1 } }

pub fn encode(current: Survey) -> Text {
  json.encode(Saved {
    square_meters: current.square_meters,
    accuracy: current.accuracy,
    roads: current.roads.map(point),
    markers: current.markers.map((square, marker) => SavedMarker {
      name: marker.name,
      at: point(square),
      height: marker.height,
    }),
    runs: current.runs.map(run => SavedRun {
      route: run.route.map(point),
      rise: run.rise,
      meters: run.meters,
    }),
  })
}

pub data Invalid { reason: Text }

// A file may have been edited by hand, so everything in it is entered again as a user would.
pub fn decode(bytes: [u8]) -> Survey {
  saved = json.decode_saved<Saved>(bytes) catch e { fail Invalid { reason: "{e}" } }
  var read_back = Survey()
  read_back.square_meters = saved.square_meters
  read_back.accuracy = saved.accuracy
  for at in saved.roads { read_back.add_road(square_at(at)) }
  for i, marker in saved.markers {
    {
      read_back.add_marker(square_at(marker.at), marker.name)
      read_back.fix_height(square_at(marker.at), marker.height)
    } catch refusal {
      fail Invalid { reason: "marker {i + 1}: {refusal.message}" }
    }
  }

  for i, run in saved.runs {
    read_back.add_run(run.route.map(square_at)) catch refusal {
      fail Invalid { reason: "run {i + 1}: {refusal.message}" }
    }

    read_back.set_rise(i, run.rise)
    read_back.set_meters(i, run.meters)
  }

  read_back
}

// `ours` has the digests of what may be replaced: what was read or last saved, and whatever a
// failed save may have left since.
pub type SurveyFile { path: Path, ours: List<[u8; 32]> }

// The survey is none if the file doesn't exist yet.
pub fn open(take path: Path) -> (SurveyFile, Survey?) {
  bytes = io.read(path) catch io.Error { reason: :missing, .. } {
    return (SurveyFile { path, ours: [] }, none)
  }

  (SurveyFile { path, ours: [sha256.sha256(bytes)] }, decode(bytes))
}

// Fails with :changed if another program has changed the file.
pub fn SurveyFile.save(edit self, current: Survey) {
  claim never uses files except [io.update]

  bytes = (encode(current) + "\n").into_bytes()
  digest = sha256.sha256(bytes)
  @ours.push_unique(digest)
  io.update(@path, wait: 1s, found => {
    if found is some(existing) and not @ours.has(sha256.sha256(existing)) {
      fail io.error(@path, :changed)
    }

    bytes
  })

  @ours = [digest]
}
