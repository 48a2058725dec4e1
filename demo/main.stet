// Plans a rolling reboot of a cluster, leaving out the machines that are busy or down.
import nameranges

fn main() {
  cluster = nameranges.parse("login[1-2], rack[1-4]-node[01-32]")
  busy = nameranges.parse("login1, rack[3-4]-node[01-32!07]")

  // A monitor reports plain names.
  down = nameranges.fold(["rack1-node05", "rack2-node05", "rack1-node06", "rack2-node06"])

  idle = cluster.subtract(busy.union(down))
  Console.print("down: {down}")
  Console.print("to reboot: {idle}")
  Console.print("that's {idle.count()} of {cluster.count()} machines")
  if idle.name_at(0) is some(first) { Console.print("start with {first}") }

  for name in idle.intersection(nameranges.parse("rack[3-4]-node[01-32]")).names() {
    Console.print("take care with {name}, whose rack is in use")
  }

  // At most 12 machines of a rack go down at once.
  for wave in idle.waves(depth: 1, limit: 12) {
    Console.print("reboot {wave}")
    Console.print("  through {wave.with_suffix("-bmc")}")
  }
}
