// Runs the real command on a simulated machine, with the tables that many tests give it.
import server/scenarios
import ./main

pub const header = "year,lower,upper,filers,income,tax\n"

pub const example: Str = embed "../examples/brackets.csv"

// A's Gini is from 0.3 to 0.45. B's is exactly 0.45, C's 0.46 and D's 0.
pub const four_years = """
  year,lower,upper,filers,income,tax
  A,0,10,2,10,1
  A,10,,2,40,8
  B,0,10,1,5,0
  B,10,,1,95,0
  C,0,10,1,4,-1
  C,10,,1,96,11
  D,7,7,3000,21000,5

  """

pub const eight_filers = "{header}2024,0,100,5,230,10\n2024,100,300,2,370,50\n2024,300,,1,400,90\n"

// The machine starts with `four_years` in in.csv.
pub fn with_tool(scene: fn()) {
  scenarios.run(main.main, autostart: false, files: [("in.csv", four_years)], scene)
}
