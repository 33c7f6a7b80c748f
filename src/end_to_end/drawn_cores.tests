// Generated cores for the sample site, and the words that they have on a sheet.
import ../by_hand { Hundredths, degrees, signed_degrees }
import ../cores
import ../sample_site { declination_hundredths, shadow_hundredths }

// A sheet's cores are drawn so that every kind of row is common. The watch shows 16:09 by day and
// 4:09 by night, and the needle's reading is near the right one, far from it or missing.
pub type Watch = day | night | unread
pub type NeedleError = Int where -350 <= it <= 350
pub type Needle = near(NeedleError) | anywhere(Hundredths) | unread
pub type PlungeHundredths = Int where -9000 <= it <= 9000

pub data DrawnCore {
  watch: Watch,
  shadow: Hundredths?,
  needle: Needle,
  plunge: PlungeHundredths?,
  chosen: cores.Compass?,
}

pub fn DrawnCore.magnetic(self) -> Int? {
  match @needle {
    :near(error) => (shadow_hundredths + (@shadow else 0) - declination_hundredths + error) % 36_000
    :anywhere(reading) => reading
    :unread => none
  }
}

pub fn DrawnCore.readings(self) -> Text {
  clock = match @watch {
    :day => "16:09"
    :night => "4:09"
    :unread => "?"
  }

  "1994-05-23 {clock} {@shadow.map(degrees) else "?"} {@magnetic().map(degrees) else "?"}"
}

pub fn DrawnCore.extras(self) -> Text {
  choice = @chosen.map(compass => " use:{compass.name}") else ""
  "{choice} plunge:{@plunge.map(signed_degrees) else "?"}"
}
