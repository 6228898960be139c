// The order in which messages may come.
import ./message { Signal }

pub type Phase = idle | running | stopped

pub table Kind | from: Phase | to: Phase {
  lot          | :idle       | :idle
  void         | :idle       | :idle
  start        | :idle       | :running
  tick         | :running    | :running
  pass         | :running    | :idle
  stop         | :running    | :stopped
  take         | :stopped    | :idle
}

pub fn kind_of(signal: Signal) -> Kind {
  match signal {
    :lot(_, _) => :lot
    :void(_) => :void
    :start(_) => :start
    :tick(_) => :tick
    :pass => :pass
    :stop(_) => :stop
    :take(_) => :take
    // An end comes wherever a lot could. It has no kind of its own, since no gap can hold one.
    :end => :lot
  }
}
