// What the tests in end_to_end/ share. They run the real main on a simulated machine, and have a
// file for each subject.
import server/scenarios { CommandResult, run_command }

pub const strait: Str = embed "../examples/strait.csv"

// The first group has two points, and the second has one.
pub const wedge = "group,islet,point,x,y\nW,Holm,a,0,0\nW,Calf,b,1,3\nE,Isle,c,3,0\n"

// West's four islets are in a row, and each hides those behind it from East.
const chain = """
  group,islet,point,x,y
  West,Main,Head,0,0
  East,Shore,Cape,20000,0
  West,Inner,Top,4000,0
  West,Middle,Top,6000,0
  West,Outer,Top,10000,0

  """

// Runs a scene on a machine that has the files strait.csv and wedge.csv.
pub fn with_tool(scene: fn()) {
  scenarios.run(
    main,
    autostart: false,
    files: [("strait.csv", strait), ("wedge.csv", wedge)],
    scene,
  )
}

pub fn run_on_chain(options: Str) -> CommandResult {
  run_command("- --area 0 -5000 20000 5000 {options}", input: chain)
}

pub fn refused(exit_code: u8, message: Str) -> CommandResult {
  CommandResult { exit_code, stderr: "halfway: {message}\n" }
}
