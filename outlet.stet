// One thread's way to send to the threads of the next layer.
part of heavykeys

type Outlet {
  source: Size,
  targets: List<Address>,
  // How many windows the thread may keep open behind its newest.
  grace_windows: WindowCount,
  marked_through: Int = no_window,
  // Once a call has failed, every later one does, in case `feed` catches that and carries on.
  // It's set during each step that can fail, and cleared if that succeeds.
  is_broken: Bool = false,
  // All that the targets' mailboxes have accepted from here.
  sent: ProofOnly<List<Sent>> = proof_only([]),
}

spec data Sent { target: Int, window: Int, contents: Contents }

fn Outlet.new(
  source: Size,
  first_target: Int,
  target_count: Size,
  grace_windows: WindowCount = 0,
) -> Outlet {
  Outlet {
    source,
    grace_windows,
    targets: List.filled_by(target_count, index => Mailboxes.address_of(first_target + index)),
  }
}

// No window can be sent after one that's more than `grace_windows` later.
fn Outlet.send(edit self, target: Int, window: Int, take contents: Contents) fails Stopped {
  claim @is_broken == fails and if old @is_broken { fails and Mailboxes.offer never called }
  claim if succeeds {
    @marked_through == max(old @marked_through, window - 1 - @grace_windows)
  }

  claim identical(
    @sent,
    if succeeds {
      old @sent + [Sent { target, window, contents: old contents }]
    } else {
      old @sent
    },
  )

  // Every target has to hear this before a wait, or two sources could each wait for the other.
  @mark(window - 1 - @grace_windows)

  address = @targets[target]
  thread = address.checked_thread()
  spec entry = Sent { target, window, contents }
  var unsent: Parcel<Contents>? = Parcel { source: @source, window, contents }
  @is_broken = true
  outcome = address.has_room.wait_for_item(() => {
    if unsent.take() is some(parcel) { unsent = Mailboxes.offer(thread, parcel) }
    if unsent is none { true } else { none }
  })

  if outcome is not :ok(_) { fail Stopped {} }
  @is_broken = false
  @sent = proof_only(@sent + [entry])
}

// Tells every target that nothing more will come from here for the windows up to `through`.
fn Outlet.mark(edit self, through: Int) fails Stopped {
  claim @is_broken == fails and if old @is_broken { fails and Mailboxes.mark never called }
  claim before Mailboxes.mark(_, source, marker) { source == old @source and marker == through }
  claim if succeeds { @marked_through == max(old @marked_through, through) }

  @fail_if_broken()
  if through <= @marked_through { return }
  @marked_through = through
  @is_broken = true
  for address in @targets {
    if Mailboxes.mark(address.checked_thread(), @source, through) {
      address.has_mail.wake_all()
      address.has_room.wake_all()
    }
  }

  @is_broken = false
}

// Tells every target that this sender's feed has returned, and which windows had ended by then.
fn Outlet.note_returned(edit self, ended_through: Int) fails Stopped {
  @fail_if_broken()
  for address in @targets {
    Mailboxes.note_returned(address.checked_thread(), @source, ended_through)
  }
}

// A marker or a feed's return vouches that its windows are complete. They may not be if a call has
// failed, or after a cancel, which may have made `feed` return early.
fn Outlet.fail_if_broken(edit self) fails Stopped {
  claim @is_broken == fails and if old @is_broken { fails }

  if tasks.is_canceled() { @is_broken = true }
  if @is_broken { fail Stopped {} }
}
