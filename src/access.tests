import fake_net
import system { FakeEnv }

// Lets the other modules' tests act as a user without a token.
pub fn caseworker(name: Str) -> Caseworker { Caseworker { name } }
pub fn archivist(name: Str) -> Archivist { Archivist { name } }

// Guessing is only limited for a token under 16 bytes.
fn short_tokens() -> FakeEnv {
  var env = FakeEnv.new()
  env.vars["CASEWORKERS"] = "ann:ann-short"
  env.vars["ARCHIVISTS"] = "ida:ida-short"
  env
}

// Every connection seems to come from one public address, since a local one isn't limited.
data PublicNet {}

PublicNet is Net {
  fn peer_key(self, _socket: net.Conn) -> net.PeerKey? {
    net.PeerKey { network: 1, subnet: 1, is_public: true }
  }

  forward accept,
    attach_to_task,
    bytes_written,
    cancel_holder,
    cancel_on_close,
    close,
    connect,
    connect_public,
    is_open,
    keep_open,
    listen,
    listen_as,
    peek,
    read,
    read_some,
    reset_on_close,
    shutdown,
    unacked_bytes,
    wait_for_any,
    wait_for_close,
    write,
    write_counted,
    write_pieces,
    write_some
}

test "an address gets 30 wrong tokens, and a right one of either role isn't counted"
    with fake_net, Env = short_tokens() {
  staff = staff_from_env()
  :ok(_server) = Net.listen("127.0.0.1", 7000) else panic("the port is free")
  socket = net.connect("127.0.0.1", 7000)
  with Net = PublicNet {} {
    for _ in 0..100 {
      expect staff.sign_in(socket.id(), "ida-short") is :archivist(_)
      expect staff.sign_in(socket.id(), "ann-short") is :caseworker(_)
    }

    for _ in 0..30 {
      expect staff.sign_in(socket.id(), "wrong") fails Refusal { code: :not_signed_in, .. }
    }

    expect staff.sign_in(socket.id(), each("wrong", "ida-short", "ann-short")) fails Refusal {
      code: :try_later,
      ..,
    }
  }
}
