// Copies that someone disturbs, or looks into, at each of their file operations.
import sim
import server/scenarios {
  CommandResult, main_host, read_file, read_file_bytes, remove_file, run_command, write_file,
}
import ../machine {
  failure, files_in, folders_in, is_private, make_folder, mode_of, move_by_hand, move_in_fleet,
  move_to_trash, records_in, replace_privately, sale_before_swap, set_mode, succeed, with_fleet,
  write_reports,
}
import ../samples { day }

// What a buyer gets: what the command printed, and all that's in the folder that it saves to.
data Delivery { ran: CommandResult, files: List<Text>, folders: List<Text> }

fn Delivery.is_refused(self) -> Bool {
  @ran.exit_code == 2 and @ran.stdout == "" and @ran.stderr != "" and @files + @folders == []
}

fn copy_to(outbox: Str) -> CommandResult {
  run_command("copy f N1 --on {day(4)} --to {outbox}/sale")
}

fn delivery(ran: CommandResult, outbox: Str) -> Delivery {
  Delivery { ran, files: files_in(outbox), folders: folders_in(outbox) }
}

fn calm_delivery(outbox: Str) -> Delivery {
  make_folder(outbox)
  delivery(copy_to(outbox), outbox)
}

const most_copy_operations = 400

// Copies N1 while someone does `work`, just before one of the copy's file operations.
fn disturbed_delivery(operation: Int, work: concurrent fn()) -> Delivery {
  make_folder("out")
  (ran, worked) = sim.pause_at_file_operation(operation, 1m, () => copy_to("out"), _ => work())
  expect operation < most_copy_operations or worked is none  // So no operation is left out.
  delivery(ran, "out")
}

test "at no moment can anyone else enter a copy, and what's in it keeps its modes" with scenarios {
  set_time_limit(120s)
  with_fleet(() => {
    set_mode("f", each(0o700, 0o777))
    umask = each(0, 0o022, 0o077)
    main_host().edit_disk(disk => { disk.default_umask = umask })

    // Each copy is looked at before one of its file operations, and again when it's done.
    made = disturbed_delivery(each(1..=most_copy_operations), () => {
      for folder in folders_in("out").filter(folder => not folder.contains("/")) {
        expect mode_of("./out/{folder}") == 0o700
      }
    })

    expect made.ran.exit_code == 0 and mode_of("out/sale") == 0o700
    expect mode_of("out/sale/N1/left=E1") == 0o777 - umask
    expect mode_of("out/sale/manifest.csv") == (0o666 & ~umask)
  })
}

const scan = "f/aircraft/N1/left=E1/scan"

type Edit = overwrite | lengthen | shorten | replace_privately | delete

test "a record that changes during a copy is copied whole, or the copy is refused" with scenarios {
  set_time_limit(120s)
  with_fleet(() => {
    change = each(Edit.all)
    size = (1 << 20) + 10  // It's read in two pieces.
    before = List.filled(size, u8('a'))
    after = List.filled(
      match change {
        :lengthen => size + 1
        :shorten => size - 1
        else => size
      },
      u8('b'),
    )

    // A loop takes the place of `each`, so that the refusals can be counted.
    var refusals = 0
    for operation in 1..=most_copy_operations {
      remove_file(scan)
      write_file(scan, before)
      made = disturbed_delivery(operation, () => match change {
        :replace_privately => replace_privately(scan, after)
        :delete => move_to_trash(scan)
        else => write_file(scan, after)
      })

      if read_file_bytes(scan) == before { break }  // The copy had no more operations.
      if made.ran.exit_code != 0 {
        // If its name was taken away before it was listed, only the folder can be named.
        names_folder = change is :replace_privately | :delete
          and made.ran
            == failure("f/aircraft/N1/left=E1 changed while it was being copied. Try again")
        expect made.is_refused() and (made.ran.stderr.contains(scan) or names_folder)
        refusals += 1
      } else {
        found = read_file_bytes("out/sale/N1/left=E1/scan")
        expect found == before or found == read_file_bytes(scan)
        expect is_private("out/sale/N1/left=E1/scan")
          == (change is :replace_privately and found == after)
      }

      move_by_hand("out", "./out{operation}")
    }

    expect refusals > 0
  })
}

test "another aircraft's part that's dragged in during a copy isn't sold" with scenarios {
  with_fleet(() => {
    made = disturbed_delivery(
      each(1..=most_copy_operations),
      () => move_in_fleet("aircraft/N2/left=E2", "aircraft/N1/left=E2"),
    )
    expect made.is_refused()
      or made.ran.exit_code == 0 and records_in("out/sale") == sale_before_swap
  })
}

test "a record that's moved up from its engine during a copy is sold just once" with scenarios {
  with_fleet(() => {
    write_file("f/aircraft/N1/left=E1/log.txt", "overhauled")
    made = disturbed_delivery(
      each(1..=most_copy_operations),
      () => move_in_fleet("aircraft/N1/left=E1/log.txt", "aircraft/N1/log.txt"),
    )
    expect made.is_refused()
      or made.ran.exit_code == 0 and made.files.count(it => it.ends_with("overhauled")) == 1
  })
}

test "two folders of records that trade names during a copy aren't mixed" with scenarios {
  with_fleet(() => {
    for name in ["a", "b"] {
      for page in ["1", "2"] { write_file("f/aircraft/N1/{name}/{page}", name) }
    }

    set_mode("f/aircraft/N1/a", 0o700)
    made = disturbed_delivery(each(1..=most_copy_operations), () => {
      for (from, to) in [("a", "c"), ("b", "a"), ("c", "b")] {
        move_in_fleet("aircraft/N1/{from}", "aircraft/N1/{to}")
      }
    })

    if made.is_refused() { return }
    for name in ["a", "b"] {
      first = read_file("out/sale/N1/{name}/1")
      expect first == read_file("out/sale/N1/{name}/2")
      expect is_private("out/sale/N1/{name}") == (first == "a")
    }
  })
}

// N1 is sold as it stood before the swap, so E1 is copied from N2's folder, and E2 isn't copied
// from N1's. N0 is looked at before them, and N3 after. G, H and J are corrected serial numbers,
// and records were left behind for the last two.
fn with_busy_fleet(scene: fn()) {
  with_fleet(() => {
    write_reports("more.csv", [
      "A.1 1 fit A N0/apu",
      "B.1 1 fit B N3/apu",
      "G.1 1 fit G0 N1/nose",
      "G.2 1 fit G N1/nose",
      "H.1 1 fit H0 N1/tail",
      "H.2 1 fit H N1/tail",
      "J.1 1 fit J0 N3/tail",
      "J.2 1 fit J N3/tail",
    ])
    _ = succeed("add f swap.csv more.csv")
    for folder in [
      "aircraft/N0/apu=A", "aircraft/N0/notes", "aircraft/N1/nose=G", "aircraft/N3/apu=B",
      "aircraft/N3/notes", "loose/part=H0", "loose/part=J0",
    ] {
      write_file("f/{folder}/log", folder)
    }

    for folder in ["loose/part=G0", "spares"] { make_folder("f/{folder}") }
    scene()
  })
}

// This doesn't use the rule for which changes refuse a copy. A copy that's made has to be the one
// that the fleet gave just before the move, or the one that it gives afterward.
test "whatever is moved during a copy, it's right, or is refused and leaves nothing"
    with scenarios {
  set_time_limit(120s)
  with_busy_fleet(() => {
    (from, to) = each(
      // Other parts come in, or lose their names.
      ("aircraft/N0/apu=A", "aircraft/N1/apu=A"),
      ("aircraft/N3/apu=B", "aircraft/N2/left=E1/scans/apu=B"),
      ("aircraft/N0/apu=A", "aircraft/N1/old apu"),
      ("aircraft/N1/left=E2", "aircraft/N1/engine"),
      // The copy's own parts move.
      ("aircraft/N2/left=E1", "aircraft/N0/left=E1"),
      ("aircraft/N2/left=E1/pump=P", "aircraft/N1/pump=P"),
      // Records move within the copy, out of it, and over one of its own.
      ("aircraft/N2/left=E1/scans/log", "aircraft/N1/page"),
      ("aircraft/N1/log", "aircraft/N2/left=E1/scans/page"),
      ("aircraft/N1/nose=G/log", "loose/part=G0/log"),
      ("aircraft/N2/left=E1/scans/log", "aircraft/N1/log"),
      // So do folders of records.
      ("aircraft/N2/left=E1/scans", "aircraft/N2/left=E1/archive"),
      ("aircraft/N2/left=E1/scans", "aircraft/N1/scans"),
      // Records that were left behind move.
      ("loose/part=H0/log", "aircraft/N1/tail=H/log"),
      ("loose/part=H0", "spares/tail=H0"),
    )
    before = calm_delivery("before")
    made = disturbed_delivery(each(1..=most_copy_operations), () => move_in_fleet(from, to))
    expect before.ran.exit_code == 1
    expect made.is_refused() or made == before or made == calm_delivery("after")
  })
}

test "work on records that a copy doesn't take never stops it" with scenarios {
  set_time_limit(120s)
  with_busy_fleet(() => {
    (from, to) = each(
      ("aircraft/N0/notes/log", "aircraft/N2/log"),
      ("aircraft/N1/left=E2/log", "aircraft/N1/left=E2/page"),
      ("aircraft/N3/notes", "aircraft/N0/archive"),
      ("aircraft/N0/apu=A", "aircraft/N3/spare=A"),
      ("aircraft/N3/apu=B", "aircraft/N0/spare=B"),
      ("loose/part=J0", "spares/old"),
    )
    before = calm_delivery("before")
    made = disturbed_delivery(each(1..=most_copy_operations), () => move_in_fleet(from, to))
    expect made == before
  })
}
