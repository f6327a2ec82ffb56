import file_details
import ./checkpoints { vet }
import ./coordinator
import ./fakes { merger }
import ./live_folder { prepare_start }
import ./runs { next_start, save }
import ./store { Store }

with coordinator

fn with_folders(folder: Str, store: Str = "/work/store") -> Simulation {
  Simulation {
    ..merger(keep: 1),
    folder: system.any_path(folder),
    store: Store { folder: system.any_path("{store}/merger") },
  }
}

type Stranger = beside | same_name_elsewhere | inside | link_redirected | store_shared_by_a_link

test "another folder's run never uses or removes my checkpoints" {
  file_details.make_symlink("run", "/work/current")
  expect vet(with_folders("/work/current"), save("mine"), []) == :proven
  for folder in ["/work/run2", "/other/run", "/work/run/2"] {
    io.make_folders(system.any_path(folder))
  }

  stranger = match each(Stranger.all) {
    :beside => with_folders("/work/run2")
    :same_name_elsewhere => with_folders("/other/run")
    :inside => with_folders("/work/run/2")
    :link_redirected => {
      io.remove("/work/current")
      file_details.make_symlink("run2", "/work/current")
      with_folders("/work/current")
    }
    :store_shared_by_a_link => {
      file_details.make_symlink("/work/store", "/other/store")
      with_folders("/other/run", "/other/store")
    }
  }

  if each(true, false) {
    expect prepare_start(stranger, []) fails error.Error { .. }
    expect not io.exists("{stranger.folder}/restart")
  } else {
    io.save("{stranger.folder}/restart", "theirs")
    files = stranger.checkpoint.list(io.Folder.open_to_read(stranger.folder))
    expect vet(stranger, files, []) == :untried
  }

  expect merger().store.proven_numbers() == [1] and next_start() == "sim --restart: mine"
}

// The copy may have the very place by the checkpoints that the original had before the link.
test "a copy of my project never uses my checkpoints, whichever part of the store is a link" {
  linked = each("/store", "/store/merger", "/store/merger/proven")
  (target, other) = (each("/big", "/work/big", "/copy"), each("/copy", "/big/copy"))
  has_run_since = each(false, true)
  expect vet(merger(), save("mine"), []) == :proven
  for top in [target, other] {
    io.make_folders(system.any_path("{top}{listing.parent_of(linked)}"))
  }

  (real, link) = (system.any_path("{target}{linked}"), system.any_path("/work{linked}"))
  io.rename(link, real)
  file_details.make_symlink(real, link)
  if has_run_since { expect next_start() == "sim --restart: mine" }

  if other != target {
    file_details.make_symlink(real, system.any_path("{other}{linked}"))
  }

  io.make_folders(system.any_path("{other}/run"))
  stranger = with_folders("{other}/run", "{other}/store")
  if not io.exists(stranger.store.path(:record)) {
    io.copy_file(merger().store.path(:record), stranger.store.path(:record))
  }

  expect prepare_start(stranger, []) fails error.Error { .. }
  expect next_start() == "sim --restart: mine"
}

test "with nothing proven, a name can be given to any folder" {
  expect next_start() == "sim: nothing"
  io.make_folders("/work/run2")
  expect prepare_start(with_folders("/work/run2"), []) == merger().start
}

type Move = project | store | folder_behind_a_link

test "a folder is the same one after any moves that keep its real path or its place by the store" {
  expect vet(merger(), save("mine"), []) == :proven
  var top = "/work", folder = "run", store = "store"
  for step in 0..3 {
    match each(Move.all) {
      :project => {
        io.rename(system.any_path(top), system.any_path("/work{step}"))
        top = "/work{step}"
      }
      :store => {
        io.make_folders(system.any_path("{top}/{step}"))
        io.rename(system.any_path("{top}/{store}"), system.any_path("{top}/{step}/store"))
        store = "{step}/store"
      }
      :folder_behind_a_link => {
        file_details.make_symlink(system.any_path(folder), system.any_path("{top}/link{step}"))
        folder = "link{step}"
      }
    }

    expect prepare_start(with_folders("{top}/{folder}", "{top}/{store}"), []) == merger().restart
  }
}

test "a project can still be moved whole if a link in its store stays inside it" {
  io.make_folders("/work/disk/deep/merger")
  io.make_folders("/work/store")
  file_details.make_symlink("../disk/deep/merger", "/work/store/merger")
  expect vet(merger(), save("mine"), []) == :proven
  io.rename("/work", "/moved")
  expect prepare_start(with_folders("/moved/run", "/moved/store"), []) == merger().restart
}
