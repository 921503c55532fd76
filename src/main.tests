// The tests in scenes/ run the real main on a simulated machine, with a file for each subject.
import server/scenarios
import ./scenes/fake_editor { play_editor }

// Runs a scene on a machine whose shared file has these contents.
pub fn with_choir(contents: Str, scene: fn()) {
  scenarios.run(
    main,
    autostart: false,
    files: [("shared/choir.txt", contents)],
    other_programs: play_editor,
    scene,
  )
}
