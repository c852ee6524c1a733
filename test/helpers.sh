# What the other scripts share. Each runs in an empty folder, with the built program in $PROGRAM.

# Usage: expect_exit CODE ARGUMENT... Runs the program, and leaves its standard error in err.
expect_exit() {
  expected=$1
  shift
  code=0
  "$PROGRAM" "$@" 2> err || code=$?
  if [ "$code" != "$expected" ]; then
    echo "failed: cubes $* exited with $code, not $expected" >&2
    return 1
  fi
}

# Usage: send OPTION ROUTE FILE [REDIRECTION]. Adds to $command, and sets $place to where the output
# should end up. A stream is redirected with >>, unless another way is given.
send() {
  place=$3
  redirection=${4:-'>>'}
  case $2 in
    name) command="$command $1 $3" ;;
    old_file) touch "$3"; command="$command $1 ./$3" ;;
    link) ln -s "$3" "link$1"; command="$command $1 link$1" ;;
    hard_link) touch "$3"; place=hard$1; ln "$3" "$place"; command="$command $1 $place" ;;
    printed) command="$command $redirection $3" ;;
    stdout) command="$command $1 /dev/stdout $redirection $3" ;;
    stderr) command="$command $1 /dev/stderr 2$redirection $3" ;;
    descriptor) command="$command $1 /dev/fd/3 3$redirection $3" ;;
  esac
}
