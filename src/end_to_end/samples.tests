// Sheets and output that several of this folder's files use.
import ../sample_site { settings, settings_with }

pub const good_core = "a 1994-05-23 16:09 68 150\n"
pub const good_sheet = settings + good_core

pub const good_report = """
  core     sun    true  mag+dec  disagreement  result
  a     266.14  154.14   154.00          0.14  accepted

  Cores: 1 accepted, 0 rejected, 0 incomplete (tolerance 3.00)
  Declination on the sheet: 4.00 (4.00 E)
  Mean local declination: 4.14 (4.14 E)

  """

pub const list_heading = "sheet,core,azimuth,plunge,method,note\n"

// The settings of two more sites.
pub const rainier = settings_with("46.8529", "-121.7604", "-7", "14.8")
pub const kilauea = settings_with("19.42", "-155.29", "-10", "9.5")

// These were drilled at `rainier`.
pub const cores_with_choices = """
  RA04-1 2026-07-14 9:42 123.5 29.5 plunge:90
  RA04-2 2026-07-14 10:05 80 351 use:magnetic plunge:-12.5
  RA04-3 2026-07-14 10:31 201 97 plunge:-0.004 use:sun
  RA04-4 2026-07-14 ? ? 343.71 plunge:-90
  RA04-5 2026-07-14 11:20 66 357.5 plunge:33.336
  RA04-6 2026-07-14 11:41 10 200 plunge:-0.5 use:magnetic

  """

// A tolerance of 180 accepts three cores whose implied declinations are a third of a turn apart.
pub const sheet_that_cancels_out = rainier.replace("tolerance = 3", "tolerance = 180") + """
  A 2026-07-14 9:42 123.5 10 plunge:5
  B 2026-07-14 9:42 123.5 130 plunge:5
  C 2026-07-14 9:42 123.5 250 plunge:5
  D ? ? ? 100 plunge:5

  """
