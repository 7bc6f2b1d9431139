#!/bin/sh
# Runs each command on large wikis, and on pages that are meant to slow a parser down.
set -eu

new_wiki() {
  mkdir -p "$1/Property"
  echo '[[Is transitive::true]] [[Inverse of::Holds]]' > "$1/Property/In.wiki"
  echo '[[Is single-valued::true]]' > "$1/Property/On.wiki"
}

# Runs an awk script, in which page(name, text) writes a page of the wiki.
write_pages() {
  awk -v wiki="$1" '
    function page(name, text) { file = wiki "/" name ".wiki"; print text > file; close(file) }
    BEGIN {'"$2"'}'
}

expect_same() {
  [ "$1" = "$2" ] || { echo "expected '$2', but got '$1'"; exit 1; }
}

repeat() { awk -v text="$1" -v count="$2" 'BEGIN { while (count-- > 0) printf "%s", text }'; }

# Each of 20,000 pages is in one of 100 rooms, which are all in one building.
new_wiki wide
write_pages wide '
  for (i = 0; i < 20000; i++) {
    text = "It is in [[In::Room " i % 100 "]]. It runs on [[On::Host " i % 7 "]]."
    page("S" i, text (i == 5 ? "\nIt also runs on [[On::Other]]." : ""))
  }
  for (i = 0; i < 100; i++) page("Room " i, "[[In::Hall]]")
'
code=0
"$PROGRAM" check wide > out || code=$?
expect_same "$code" 1
expect_same "$(tail -n 1 out)" '100,204 facts (60,100 inferred), 1 contradiction, 0 warnings'
expect_same "$("$PROGRAM" boxes wide | grep -c '^== ')" 20103

# A run of 1,000 links, which ends at the start of 1,000 redirects.
new_wiki deep
write_pages deep '
  for (i = 0; i < 2000; i++) page("S" i, (i < 1000 ? "[[In::S" : "#REDIRECT [[S") (i + 1) "]]")
'
expect_same "$("$PROGRAM" check deep)" '1,001,003 facts (1,000,000 inferred), 0 contradictions, 0 warnings'
"$PROGRAM" why deep S0 In S2000 > out
expect_same "$(grep -c '\[\[In::' out)" 1000
expect_same "$(grep -c 'redirects to' out)" 1000

# The same run, with its values nested and a service at its start.
echo '[[Is nested::true]] [[Follows from::On > In]]' >> deep/Property/In.wiki
echo '[[Is transitive::true]] [[Follows from::In]]' > deep/Property/Needs.wiki
echo '[[On::S0]]' > deep/Service.wiki
timeout 30 "$PROGRAM" check deep > out
expect_same "$(cat out)" '1,504,508 facts (1,503,500 inferred), 0 contradictions, 0 warnings'

# 80,000 services run on 18,000 servers, in 2,000 rooms of one building. One is in the wrong room.
new_wiki campus
echo '[[Is nested::true]] [[Follows from::On > In]]' >> campus/Property/In.wiki
write_pages campus '
  for (i = 0; i < 80000; i++) page("S" i, "[[On::H" i % 18000 "]]" (i == 5 ? " [[In::R6]]" : ""))
  for (i = 0; i < 18000; i++) page("H" i, "[[In::R" i % 2000 "]]")
  for (i = 0; i < 2000; i++) page("R" i, "[[In::Hall]]")
'
code=0
timeout 30 "$PROGRAM" check campus > out || code=$?
expect_same "$code" 1
expect_same "$(head -n 1 out)" 'Contradiction: S5 has 2 values for In'
expect_same "$(tail -n 1 out)" '476,007 facts (376,001 inferred), 1 contradiction, 0 warnings'
expect_same "$(timeout 30 "$PROGRAM" boxes campus | grep -c '^!')" 2

# The same wiki, with a slip in every name.
new_wiki slips
echo '[[Is nested::true]] [[Follows from::ON > IN]]' >> slips/Property/In.wiki
write_pages slips '
  for (i = 0; i < 80000; i++) {
    page("S" i, "[[ON::HOST " i % 18000 "]]" (i == 5 ? " [[IN::ROOM 6]]" : ""))
  }
  for (i = 0; i < 18000; i++) page("Host " i, "[[IN::ROOM " i % 2000 "#Racks]]")
  for (i = 0; i < 2000; i++) page("Room " i, "[[IN::ÉCOLE]]")
  page("École", "")
'
code=0
timeout 30 "$PROGRAM" check slips > out || code=$?
expect_same "$code" 1
expect_same "$(tail -n 1 out)" '476,007 facts (376,001 inferred), 1 contradiction, 0 warnings'
expect_same "$(timeout 30 "$PROGRAM" why slips s7 IN éCOLE | sed -n 2p)" '  In::École (inferred)'

# 20,000 indented redirects mend their own capitals, and as many marks have an ambiguous slip.
new_wiki mends
touch mends/AIX.wiki mends/Aix.wiki
write_pages mends '
  for (i = 0; i < 20000; i++) {
    page("Old hall " i, " #REDIRECT [[Old Hall " i "]]")
    page("S" i, "[[On::Old hall " i "]] [[On::Old Hall " i "]] [[In::AIx]]")
  }
'
timeout 30 "$PROGRAM" check mends > out
expect_same "$(tail -n 1 out)" '60,003 facts (20,000 inferred), 0 contradictions, 20,000 warnings'

# A chain of 20,000 steps, which can be taken in 2^20,000 ways.
new_wiki steps
{ printf '[[Follows from::'; repeat 'In > ' 19999; printf 'In]]'; } > steps/Property/Far.wiki
echo '[[In::A]] [[In::B]]' | tee steps/A.wiki > steps/B.wiki
expect_same "$(timeout 30 "$PROGRAM" why steps A Far | grep -c '(inferred)')" 2

new_wiki odd
for markup in '[[' '[[On::a ' '[[On::a]] ' '[[a|' '<code ' '<code>' '{{' '`a' '.<!---->' '&' '\n'; do
  { repeat "$markup" 200000; repeat ']]' 200000; } > odd/A.wiki
  timeout 30 "$PROGRAM" check odd > out
done

# Each of these makes the parser look ahead or back from every repeat.
for markup in '`a <!--` ' '`a <pre>` ' '`a <code>` ' '`a {{#ask:` ' '`a {{<!--` ' '* `' \
    '<pre a="' '<pre " a="' '<pre a=" a="' ' <source>' '<code><source></code>' \
    '<source><source></source>' '`a <code><source>` ' '[[SMW::off]]' '[[SMW::  ' \
    'a ``` [[On::a]]\n' '{{a}}\n' 'é.' '<source a=b inline>a</source>' \
    ' #REDIRECT' '<!---->#REDIRECT\n'; do
  repeat "$markup" 200000 > odd/A.wiki
  timeout 30 "$PROGRAM" check odd > out
done

awk 'BEGIN { for (i = 0; i < 200000; i++) printf "`a <pre/%d>` ", i }' > odd/A.wiki
timeout 30 "$PROGRAM" check odd > out

{ printf '[[On::A'; repeat '#' 1000000; printf ']]'; } > odd/A.wiki
timeout 30 "$PROGRAM" check odd > out

# Braces are matched only on a page that has an indented line.
for markup in '{' '{{a' '{{a}}' '{{<!---->' '{{#ask:' '\n{|' '\n {{\n |' '\n |}}' \
    '\n <td>[[On::a]]' ' <td>[[On::a' '{{#set:' '\n <td>{{#set:'; do
  { repeat "$markup" 200000; printf '\n a\n'; repeat '}' 200000; } > odd/A.wiki
  timeout 30 "$PROGRAM" check odd > out
done
