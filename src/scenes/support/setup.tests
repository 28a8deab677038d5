// The ways to begin a scene, which runs the real main with simulated sockets, helpers and time.
import server/scenarios { HostProcess, becomes_true, main_host, start_command, write_file }
import /src/main
import ./steps { seconds_for }
import ./typesetter { huge_page, save, set_page }

const sample_outline = "optics 30 figures 5 12 20 26\nwaves 20\n"

pub fn start_daemon(flags: Str) -> HostProcess {
  daemon = start_command("-s book.sock serve --outline outline.txt --helper typeset {flags}")
  expect becomes_true(1s, () => daemon.stdout() == "listening on book.sock\n")
  daemon
}

pub fn with_book(scene: fn()) {
  scenarios.run(main.main, autostart: false, files: [("outline.txt", sample_outline)], () => {
    for number in 1..=30 { set_page("optics", number, "optics {number}") }
    for number in 1..=20 { set_page("waves", number, "waves {number}") }
    main_host().run_function(scene)
  })
}

// Starts the daemon, and runs `scene` against it.
pub fn with_daemon(flags: Str, scene: fn()) {
  with_book(() => {
    _ = start_daemon(flags)
    scene()
  })
}

// Runs `scene` against four helpers, and one chapter that has no figures.
pub fn with_long_chapter(scene: fn()) { with_long_chapter_and("--helpers 4 --timeout 1m", scene) }

pub fn with_long_chapter_and(flags: Str, scene: fn()) {
  with_book(() => {
    write_file("outline.txt", "optics 200\n")
    for number in 31..=200 { set_page("optics", number, "optics {number}") }
    _ = start_daemon(flags)
    scene()
  })
}

// Runs `scene` once bo has fetched optics 24, whose text is "old". Waves 20 is huge.
pub fn with_kept_page(scene: fn()) {
  with_daemon("--helpers 4", () => {
    save("old")
    set_page("waves", 20, huge_page())
    expect seconds_for("bo", 24, "old") == 4
    scene()
  })
}
