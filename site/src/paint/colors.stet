// The forest's colors through the year.
import ../rules/calendar { Season }

// `needles` and `leaves` are each a hue and a saturation, which the painter makes lighter or
// darker.
pub data Colors {
  sky: Text,
  haze: Text,
  hills: Text,
  woods: Text,
  soil: Literal,
  needles: Text,
  leaves: Text,
}

pub fn of(season: Season) -> Colors {
  match season {
    :spring => Colors {
      sky: "#9fd0dc",
      haze: "#fbf3d5",
      hills: "#a9c6c4",
      woods: "#8fbb9f",
      soil: "#34502f",
      needles: "140 32%",
      leaves: "88 48%",
    }
    :summer => Colors {
      sky: "#74bde3",
      haze: "#f1f7dc",
      hills: "#94bcc6",
      woods: "#78b096",
      soil: "#2a4a2b",
      needles: "150 38%",
      leaves: "115 38%",
    }
    :autumn => Colors {
      sky: "#e9b592",
      haze: "#fdf0cf",
      hills: "#cdaea4",
      woods: "#c2a87e",
      soil: "#54401f",
      needles: "105 22%",
      leaves: "38 82%",
    }
    :winter => Colors {
      sky: "#a5b4d2",
      haze: "#f6eeee",
      hills: "#bcc4d8",
      woods: "#a9bcc6",
      soil: "#46586a",
      needles: "178 16%",
      leaves: "205 18%",
    }
  }
}
