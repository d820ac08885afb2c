// Words of the page's that several of its tests expect.

pub const all_clear: List<Text> = ["Nothing found", "No gear or bearing is complaining"]
pub const not_ruled_out: List<Text> = ["Not all checked", "Damage can't be ruled out"]

// The part that `samples.worn_race` damages, and where its peaks are at 1,800 rpm.
pub const outer_race: Text = "High-speed shaft bearing, outer race"
pub const knock: Text = "between 230.65 and 235.31 Hz"
pub const second_knock: Text = "between 461.31 and 470.63 Hz"
pub const third_knock: Text = "between 691.96 and 705.94 Hz"

// The one question that sound files leave to her.
pub const beside_tooth_line: Text = "between 37.38 and 37.55 Hz"

pub const unsure_of = "You answered “Can't tell” where your first chart has grown:"

pub fn stray_note(hertz: Str) -> Text {
  "Your first chart grew 100 times at {hertz} Hz, where none of the lines that I follow is. "
    + "Check the tooth counts and the bearings, and keep an eye on it."
}
