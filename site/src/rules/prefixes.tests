test pm2_or_kubectl_size {
  "12|My App: jobs | up" => 18
  "0|api |"              => 7
  "[pod/a/b]"            => 9
  "[pod/a/b"             => 0
  "1799377200|INFO | up" => 0
  "7|03:00:00 | up"      => 0
  "7|ERROR|down"         => 0
  "7|"                   => 0
}

test heroku_or_foreman_size {
  "heroku[router]: at=info"        => 16
  "worker.12 |   at f"             => 12
  "ERROR | down"                   => 0
  "ERROR[main]: down"              => 0
  "error[E0308]: mismatched types" => 0
  ""                               => 0
}
