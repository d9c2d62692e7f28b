// The names by which the page's tests pick spots and comparisons on Harbor 1.

// Three blank boxes, whose answers are 3, 2 and 3. The first is selected when the page opens.
pub const first_box = "Yellow warblers in the rigging on Monday"
pub const second_box = "Redstarts on the cargo on Monday"
pub const third_box = "Redstarts on the crane on Monday"

// The tests finish the table with a 1 here.
pub const last_box = "Redstarts on the crane on Tuesday"

pub const missing_total = "Birds on the crane on Monday"

// The lookout counted 7 and 3.
pub const monday_rigging = "Birds in the rigging on Monday"
pub const tuesday_rigging = "Birds in the rigging on Tuesday"

// The voyage's only comparison.
pub const more_yellow = "More yellow warblers than redstarts in the rigging over all days"
