import ./helpers { level_in }

test level_of {
  "ERROR [db] down"                     => :error
  "unpacked libgpg-error"               => :routine
  "[* WRN] slow"                        => :warning
  "[* FTL] down"                        => :error
  "[alert] *#*: worker exited"          => :error
  "sent an alert"                       => :routine
  "drew index.ftl"                      => :routine
  "[warn] slow"                         => :warning
  "INFO retrying after error"           => :routine
  `{"msg":"no error at all today","level":"warning"}` => :warning
  "ERROR could not set log level debug" => :error
  "error=nil level=info"                => :routine
  "ERROR water level high"              => :error
  "TypeError: x is undefined"           => :error
  "the job has ended with no error"     => :routine
  "error.log is full"                   => :error
  "error.trace: closed"                 => :error
  "so...it...has...had...no...error"    => :routine
  ""                                    => :routine
}

test "nothing that a message says outranks its own level" {
  (label, level) = each(("INFO", Level.routine), ("WARN", Level.warning), ("ERROR", Level.error))
  form = each("LABEL SAID", "web app[*]: [LABEL] SAID", `level=LABEL msg="SAID"`)
  said = each("log level debug", "set level=error", `sent {"severity":"warn"}`, "no TypeError")
  expect level_of(form.replace("LABEL", label).replace("SAID", said)) == level
}

// Each line has one clue, and then a different level in the next one that it can have.
test level_in {
  "03:00:00 INFO up\npanic: nil map"          => :error
  "I0108 03:00:00.100000 status=503"          => :error
  "W0108 03:00:00.100000 ERROR slow"          => :warning
  "WARN sent level=error"                     => :warning
  `log.level=error a={"level":50} level=warn` => :warning
  `log.level=warn tank={"level":50}`          => :warning
  `tank={"level":40,"error":0}`               => :warning
  "job=error log.level=warn"                  => :warning
  "job=7 shop.error.pool WARN slow"           => :warning
  "shop.warn.pool slow"                       => :warning
}
