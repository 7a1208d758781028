#!/bin/sh
# The written text can only hold a secret field if it's in the old type's own module.
. test/standalone.inc

old_type='pub data Login { verified: Bool, key: secret List<u8>? }'

{ echo "$old_type"; generate login Login; } > src/main.stet
cat >> src/main.stet <<'END'
fn main() {
  before = Login { verified: true, key: some([1, 2]) }
  after = SessionConverter.to_old(SessionConverter.to_new(before))
  if not after.verified or after.key is none { panic("the login changed") }
}
END

cleanly release
out/main

echo "$old_type" > src/legacy.stet
{ echo 'import ./legacy'; generate login legacy.Login; echo 'fn main() {}'; } > src/main.stet
if stet check > ../report 2>&1; then echo 'it compiles in another module'; exit 1; fi
grep -q 'secret-flow' ../report || { cat ../report; exit 1; }
