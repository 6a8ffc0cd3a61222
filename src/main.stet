// splitvars suggest SCRIPT [--all] [--out LIST]
// splitvars apply SCRIPT LIST [--out NEW_SCRIPT [--replace]]
//
// Separates the unrelated lives of the variables in a Python script.
import cli
import io
import system
import ./list_detection
import ./list_writer
import ./name_list
import ./python { Python, Script }
import ./rewrite
import ./split

// A file is only ever written all at once, and none is removed.
claim never uses files except [files.read, io.save_new, io.save]

// Only the file of `apply --out FILE --replace` is replaced, and never if it's the script or the
// list.
claim before io.save(path, _) {
  any cli.read<Options>(_, _, _, _, _) returned options {
    options.command is :apply(script, list, chosen)
      and chosen.replace
      and options.out is some(file)
      and path == file.path()
      and io.is_same_file(path, script.path()) returned false
      and io.is_same_file(path, list.path()) returned false
  }
}

// Nothing comes between a command's result and what's saved or printed.
claim before io.save_new(_, bytes) { is_a_result(bytes) }
claim before io.save(_, bytes) { is_a_result(bytes) }
claim before io.write_stdout(bytes) { is_a_result(bytes) }

spec fn is_a_result(bytes: [u8]) -> Bool {
  any suggest(_, _) returned list { list == bytes }
    or any apply(_, _) returned script { script == bytes }
}

// Gives each life of a reused variable in a Python script its own name.
data Options {
  out: cli.File?,  // write to a new file, and not to standard output
  command: Command,
} where out is not none or not command.may_replace(), "--replace needs --out FILE"

type Command =
  // list the lives, with a name for each
  | suggest(script: cli.File, Suggest)
  // write the script with the list's names, over an earlier result with --replace
  | apply(script: cli.File, list: cli.File, Apply)

fn Command.may_replace(self) -> Bool { self is :apply(_, _, chosen) and chosen.replace }

data Suggest {
  with_wholes: Bool,  // also list the variables that aren't split, to rename each as a whole
}

data Apply {
  replace: Bool,  // let --out replace an earlier result
}

Options is cli.Cli { out as "-o --out FILE", command as "COMMAND" }
Suggest is cli.Cli { with_wholes as "--all" }
Apply is cli.Cli

// The script or the list has a mistake in it.
data Refused { message: Text }

// --out names a file that mustn't be replaced.
data Protected { message: LogLine }

fn refusal(file: cli.File, line: Size?, problem: Str) -> Refused {
  place = if line is some(number) { "{file.text()}:{number}" } else { copy file.text() }
  Refused { message: "{place}: {problem}" }
}

fn analyze(file: cli.File, source: [u8], with_wholes: Bool) -> Script {
  Python.analyze(source, with_wholes) catch e {
    fail refusal(file, e.line, "Python 3 can't compile this: {e.message}")
  }
}

fn suggest(script: cli.File, with_wholes: Bool) -> List<u8> {
  source = io.read(script.path())
  list_writer.write(source, analyze(script, source, with_wholes)).into_bytes()
}

fn apply(script: cli.File, list: cli.File) -> List<u8> {
  // The result is a safe split of the bytes that were read, going by what Python said of those
  // bytes.
  claim if succeeds {
    any Python.analyze(source, _) returned analyzed {
      any io.read(path, _) returned contents { path == script.path() and contents == source }
        and any python.spell_all(_, encoding) returned spellings {
          encoding == analyzed.encoding
            and rewrite.is_safe_split(source, analyzed, spellings, result)
        }
    }
  }

  // It's the split that was made with the choices in the list that was read.
  claim if succeeds {
    any split.apply(_, _, _, _) returned output { output == result }
  }

  claim before split.apply(_, _, choices, _) {
    any name_list.parse(listed, _) returned parsed {
      identical(parsed, choices)
        and any io.read(path, _) returned contents { path == list.path() and contents == listed }
    }
  }

  source = io.read(script.path())
  listed = io.read(list.path())
  analyzed = analyze(script, source, name_list.names_a_whole(listed))
  {
    choices = name_list.parse(listed, source)
    spellings = python.spell_all(choices.map((_, choice) => copy choice.name), analyzed.encoding)
    split.apply(source, analyzed, choices, spellings)
  } catch e {
    fail refusal(list, e.line, e.message)
  }
}

// The owner's script and lists can't be made again.
fn check_replaceable(out: Path, script: Path, list: Path) {
  if io.is_same_file(out, script) { fail Protected { message: "--out is the script" } }
  if io.is_same_file(out, list) { fail Protected { message: "--out is the list" } }

  // Reading anything but a plain file might wait forever.
  if io.stat(out)?.kind == :file and list_detection.is_a_list(io.read(out)) {
    fail Protected { message: "--out is a list of names" }
  }
}

fn run(options: Options) {
  output = match options.command {
    :suggest(script, chosen) => suggest(script, chosen.with_wholes)
    :apply(script, list, _) => apply(script, list)
  }

  file = options.out else return io.write_stdout(output)
  if options.command is :apply(script, list, chosen) and chosen.replace {
    check_replaceable(file.path(), script.path(), list.path())
    io.save(file.path(), output)
  } else {
    io.save_new(file.path(), output)
  }
}

fn main() -> u8 {
  options = cli.read<Options>("splitvars") catch e { return cli.report(e) }
  run(options) catch e {
    return match e {
      Refused(refused) => io.report(1, "splitvars: {system.unquoted_line(refused.message)}")
      Protected(file) => io.report(2, "splitvars: {file.message}, which is never replaced")
      io.Error(reason) => io.report(2, "splitvars: {reason}")
    }
  }

  0
}
