// The browser's speech, behind a port so that tests can listen to it.
import browser

pub port Voice {
  speak(words: Str, pace: F64)  // A pace of 1 is the voice's usual one.
  hush()
}

pub data BrowserVoice {}

pub BrowserVoice is Voice {
  fn speak(self, words: Str, pace: F64) {
    voice = local_voice() else return
    utterance = SpeechSynthesisUtterance(words)
    utterance.voice = voice
    utterance.lang = voice.lang
    utterance.rate = pace.clamp(0.5, 4.0)
    window.speech_synthesis.speak(utterance)
  }

  fn hush(self) {
    if local_voice() is not none { window.speech_synthesis.cancel() }
  }
}

// Some of a browser's voices run on a server, and a client's words mustn't be sent there.
fn local_voice() -> SpeechSynthesisVoice? {
  if not window.supports("speechSynthesis") { return none }
  voices = window.speech_synthesis.get_voices().filter(voice => voice.local_service)
  voices.min_by(voice => (not voice.lang.starts_with("ro"), not voice.default))
}
