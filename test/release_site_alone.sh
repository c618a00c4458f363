#!/bin/sh
# A program that only answers as a site can be released.
. test/helpers/importer.sh
. test/helpers/readme.sh

release <<END
$(readme_blocks stet 'fn reply_to(')

fn main() {
  _ = reply_to("no request", 0, [0; 4096], [0]) catch e { Console.print("{e}") }
}
END

echo 'the audit request is malformed' | expect_output
