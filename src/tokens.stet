// Reads the tokens that volunteers and producers sign in with.
import json
import settings
import server/config

// A token is sent as one word of a connection's first line, so it has to fit there.
const max_token_size = 1000

// Fails unless every token in this environment variable can sign in.
pub fn from_env(variable: Literal) -> config.Tokens {
  // This comes first because config refuses some of the same tokens, without saying whose they are.
  if settings.secret(variable) is some(setting) {
    for (owner, token) in entries(setting.expose()) {
      if token.chars.any(c => c.is_space()) {
        fail config.invalid(variable, "the token for {owner} has white space in it")
      }

      if token.size > max_token_size {
        fail config.invalid(variable, "the token for {owner} is over {max_token_size} bytes")
      }
    }
  }

  config.tokens_from_env(variable)
}

// Each owner and token in a setting, since a config.Tokens only keeps hashes. It leaves out what's
// malformed, which config refuses.
fn entries(setting: Str) -> List<(Text, Text)> {
  if setting.trim_start().starts_with("\{") {
    owners = json.try_decode<Map<Text, Text>>(setting) else return []
    return owners.map((token, owner) => (owner, token))
  }

  setting.split(',').filter_map(pair => {
    (owner, token) = pair.cut(':')
    ("{owner}", "{try token}")
  })
}
