// Plays histories straight on the data. With no server to start, it can play thousands.
import ./access
import ./histories { Action, Server, Who }
import ./samples
import ./state { Device }

type InMemory { state: State, texts: Map<Text, Text> = Map(), plans_made: Int = 0 }

fn InMemory.new() -> InMemory {
  var state = State {}
  state.folders.put("work", Folder { owner: "ann", name: "Project" })
  for who in Who.all {
    device = Device {
      folder: "work",
      name: who.name,
      access: if who is :kiosk { :read_only } else { :read_write },
    }

    state.devices.put(who.name, device)
  }

  InMemory { state }
}

InMemory is Server {
  fn add_text(edit self, text: Str) { @texts[samples.content_of(text).sha256] = text }

  fn plan(edit self, who: Who, disk: Listing) -> List<Step> {
    @plans_made += 1
    submit(edit @state, who, disk, "{@plans_made}") catch refusal { panic("{refusal}") }
  }

  fn accepts(edit self, who: Who, step: Step) -> Bool {
    send(edit @state, who, step, @texts) catch refusal {
      expect step is :commit and refusal.code == "stale"
      false
    }
  }
}

fn submit(edit state: State, who: Who, disk: Listing, id: Str) -> List<Step> {
  device = access.device(state, "key:{who.name}")
  drafted = draft(state, device, disk)
  expect save(edit state, device, drafted, id) == id
  drafted.steps
}

fn send(edit state: State, who: Who, step: Step, texts: Map<Text, Text>) -> Bool {
  caller = "key:{who.name}"
  plan = state.plans.get(who.name) else panic("a step without a plan")
  match step {
    :upload(upload) if upload.needs_bytes => {
      bytes = attachments.fake_file(texts[upload.sha256])
      keep_upload(edit state, access.writer(state, caller), upload.sha256, bytes)
    }
    :commit => commit(edit state, access.writer(state, caller), plan.id)
    :download(download) => return state.stored_bytes("work", download.sha256) is not none
    :finish => finish(edit state, access.device(state, caller), plan.id)
    else => {}
  }

  true
}

fn play(history: [(Who, Action)]) {
  var server = InMemory()
  histories.play(edit server, history)
}

test "no generated history loses anyone's work" (history: List<(Who, Action)>) { play(history) }
