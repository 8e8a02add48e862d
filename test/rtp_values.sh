#!/bin/sh
# README.md's RTP example releases with bytes or whole numbers as its values, and a restart at its end.
. test/support/user.sh

# Takes the type, the values of the first packet, the stray and the last, and how to print one.
example_with() {
  readme_example 2 | sed \
    -e "s/<Text>/<$1>/; s/\"one\"/$2/; s/\"?\"/$3/; s/\"two\"/$4/" \
    -e "s/print(packet.value)/print($5)/" \
    -e 's/^}$/  Console.print("{receiver.restart().size} left")\n}/'
}

set -- '(conceal)' '(conceal)' '(conceal)' '(conceal)' '(conceal)' '(rest)' '0 left'
example_with 'List<u8>' '[49]' '[48]' '[50]' 'packet.value.utf8_lossy()' | expect_release 1 2 "$@"
example_with Int 1 0 2 '"{packet.value}"' | expect_release 1 2 "$@"
