import ./helpers { Prefix }
import ./trace_examples { Example }

test "a prefix doesn't change what a line looks like" {
  prefix = each(Prefix.all)
  texts = "job failed: Traceback (most recent call last):\n{each(Example.all).text}".lines()
  expect examine_all(texts.map(text => "{prefix.text}{text}")).map(line => line.role)
    == examine_all(texts.map(text => "{text}")).map(line => line.role)
}
