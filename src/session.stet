// Plays a script on a simulated cluster.
import printf
import ./cluster { Cluster, NodeIsDown }
import ./moderation { Refusal }
import ./network { Faults }
import ./report
import ./script { Command, Mistake, Role }

pub data Outcome { output: Text, statistics: Text }
pub type ScriptError = at_line(number: Int, message: Text) | no_nodes

type Session {
  cluster: Cluster,
  nodes: Map<Text, Int>,          // Each node's index in the cluster.
  homes: Map<(Role, Text), Int>,  // A home never changes, since it gives out its person's numbers.
  output: Text = "",
}
  // Everybody's edits, notices and decisions have been made at their own home.
  claim every name: Text {
    if @cluster.history.author_homes.get(name) is some(at) {
      @homes.get((:contributor, name)) == at
    }
  }
  claim every name: Text {
    if @cluster.history.moderator_homes.get(name) is some(at) {
      @homes.get((:moderator, name)) == at
    }
  }

// Runs every line, lets the cluster settle, and reports what the nodes agree on.
pub fn play(text: Str, seed: Int, faults: Faults) -> Outcome {
  var session = Session { cluster: Cluster(seed, faults), nodes: Map(), homes: Map() }
  for index, line in text.lines() {
    session.run_line(line) catch e {
      message: Text = match e {
        Mistake(mistake) => mistake.message
        Refusal(refusal) => refusal.message
        NodeIsDown(_) => "that needs a node which has crashed, so restart it first"
      }

      fail ScriptError.at_line(index + 1, message)
    }
  }

  if session.nodes.is_empty() { fail ScriptError.no_nodes }
  session.cluster.settle()
  agreed = session.cluster.agreed()
  Outcome {
    output: "{session.output}== Every node, once settled ==\n{report.describe_settled(agreed)}",
    statistics: session.cluster.statistics(),
  }
}

fn Session.run_line(edit self, line: Str) {
  if script.parse(line) is some(command) { @run(command) }
}

fn Session.run(edit self, command: Command) {
  // Only a line that writes, moderates or decides makes anything, and it makes just what it says.
  spec before = old @cluster.history
  claim if succeeds {
    match command {
      :write(author, proposal) => @cluster.history.is_after_write(before, author, proposal)
      :moderate(moderator, contributor, action) =>
        @cluster.history.is_after_notice(before, moderator, contributor, action)
      :decide(moderator, about, verdict) =>
        @cluster.history.is_after_decision(before, moderator, about, verdict)
      else => identical(@cluster.history, before)
    }
  }

  match command {
    :add_nodes(names) => for name in names { @add_node(name) }
    :add_person(role, name, home) => @add_person(role, name, home)
    :write(author, proposal) => @cluster.write(@home(:contributor, author), author, proposal)
    :moderate(moderator, contributor, action) => {
      home = @home(:moderator, moderator)
      _ = @home(:contributor, contributor)  // A misspelled name would leave the bad edits in.
      @cluster.moderate(home, moderator, contributor, action)
    }
    :decide(moderator, about, verdict) => {
      home = @home(:moderator, moderator)
      _ = @home(:contributor, about.author)
      @cluster.decide(home, moderator, about, verdict)
    }
    :partition(names) => @cluster.partition(names.map(name => @node(name)))
    :heal => @cluster.heal()
    :crash(name) => @cluster.crash(@node(name))
    :restart(name) => @cluster.restart(@node(name))
    :wait(ticks) => @cluster.wait(ticks)
    :settle => @cluster.settle()
    :show(name) => {
      known = @cluster.look_at(@node(name))
      @output.add("== {printf.replace_control_chars(name)} ==\n{report.describe(known)}\n")
    }
  }
}

fn Session.add_node(edit self, name: Str) {
  if @nodes.has(name) {
    fail Mistake { message: "there's already a node called {name}" }
  }

  @nodes[name] = @cluster.add_node()
}

fn Session.add_person(edit self, role: Role, name: Text, home: Str) {
  if @homes.has((role, name)) {
    fail Mistake { message: "there's already a {role.name} called {name}" }
  }

  @homes[(role, name)] = @node(home)
}

fn Session.node(self, name: Str) -> Int {
  @nodes.get(name) else fail Mistake { message: "there's no node called {name}" }
}

fn Session.home(self, role: Role, name: Text) -> Int {
  @homes.get((role, name)) else fail Mistake { message: "there's no {role.name} called {name}" }
}
