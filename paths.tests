test is_valid {
  "/"            => true
  "/a"           => true
  "/a b/.git/é…" => true
  "/..."         => true
  ""             => false
  "a/b"          => false
  "/a/"          => false
  "//"           => false
  "/a//b"        => false
  "/a/./b"       => false
  "/a/.."        => false
  "/a\0b"        => false
}

test ends_in_a_name {
  "/a/b"    => true
  "//..."   => true
  "a"       => false
  "/"       => false
  "/a/."    => false
  "/a/.."   => false
  "/a/b\0c" => false
}

test parent {
  "/a/b/c" => "/a/b"
  "/a"     => "/"
  "/"      => "/"
}

test is_beneath {
  "/site/a/b", "/site"   => true
  "/site", "/"           => true
  "/site", "/site"       => false
  "/", "/"               => false
  "/site2/a", "/site"    => false
  "/site.bak", "/site"   => false
  "/site", "/site/a"     => false
  "/old/site/a", "/site" => false
}

test contents_prefix {
  "/"     => "/"
  "/site" => "/site/"
}
