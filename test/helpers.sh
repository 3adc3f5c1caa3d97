# What the scripts share. With no #! line, this file isn't run as a test itself.

# expect_failure CODE MESSAGE COMMAND...
# The command has to exit with CODE, print no answer, and give MESSAGE as its reason.
expect_failure() {
  expected_code=$1 message=$2
  shift 2
  code=0
  "$@" > out 2> err || code=$?
  test "$code" = "$expected_code"
  test ! -s out
  grep -qxF "halfway: $message" err
}
