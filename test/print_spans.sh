# The scripts that need a large input source this file. It has no #! line, so it isn't run as a test.

# Runs an awk program, which prints each span by calling span(). Any arguments after the program set
# its variables, as in `-v count=5`.
#
# A span's last three arguments may be left out. It's then named "get", has no service and is in the
# request 0.
print_spans() {
  generator=$1
  shift
  awk "$@" '
    function span(id, parent, start, end, name, service, trace) {
      printf "{\"trace\":\"%d\",\"id\":\"%s\",\"parent\":\"%s\",", trace, id, parent
      printf "\"service\":\"%s\",\"name\":\"%s\",", service, (name == "" ? "get" : name)
      printf "\"start\":%d,\"end\":%d}\n", start, end
    }'"$generator"
}
