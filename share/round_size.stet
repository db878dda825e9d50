// With fewer landmarks than this, turning would explain away nearly any mistake.
pub const fewest_landmarks = 3

// More than this can't be told apart in a drawing.
pub const most_landmarks = 20
