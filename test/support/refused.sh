# What the scripts that expect a compile error share. They read this with `.`.

# Takes the error's code, a name for the program, and a command that compiles it. It succeeds only
# if the command fails with that error.
expect_error() {
  code=$1
  program_name=$2
  shift 2
  if report=$("$@" 2>&1); then
    echo "This was accepted: $program_name"
    return 1
  fi

  case $report in
    *"error: $code:"*) ;;
    *) echo "Expected $code for $program_name, but got: $report"; return 1 ;;
  esac
}
