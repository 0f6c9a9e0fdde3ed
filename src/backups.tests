import ./fixtures { town }

const everyone: List<Text> = ["t1", "t2", "i1", "r1", "r2"]

test "one server of a cluster is chosen" {
  cluster = Backups(Site { ..town(), backups: [["t2", "r1", "r2"]] })
  expect cluster.choose(everyone, Set()).keys() == ["t1", "t2", "i1"]
  expect cluster.choose(everyone, Set.of(["r2"])).keys() == ["r2", "t1", "i1"]
}

test "two servers with a partner in common may share a night" {
  chain = Backups(Site { ..town(), backups: [["t1", "t2"], ["t2", "i1"]] })
  expect chain.choose(everyone, Set()).keys() == ["t1", "i1", "r1", "r2"]
}
