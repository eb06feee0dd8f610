// Runs in the page. It gives the page an AudioContext that records to memory, on a clock that the
// test sets, so the real synthesizer is heard and a slow machine hears the same as a fast one.
export function installRecorder() {
  const rate = 44100, seconds = 60
  const recorder = { time: 0, isSuspended: true, canResume: true, contexts: [], errors: [] }
  window.recorder = recorder
  addEventListener("error", event => recorder.errors.push(event.message))

  // Like the strictest browsers, it makes no sound until it has been resumed, and that takes a
  // moment. A request that isn't allowed waits for one that is.
  const requests = []
  window.AudioContext = class extends OfflineAudioContext {
    constructor() {
      super(2, rate * seconds, rate)
      recorder.contexts.push(this)
    }

    get currentTime() { return recorder.time }
    get state() { return recorder.isSuspended ? "suspended" : "running" }

    resume() {
      if (recorder.canResume) {
        queueMicrotask(() => {
          recorder.isSuspended = false
          for (const grant of requests.splice(0)) grant()
        })
      }

      return new Promise(grant => requests.push(grant))
    }
  }

  // The left and right channels, which are silent if the page never made a context.
  let rendering
  async function channels() {
    if (recorder.contexts.length == 0) return [0, 1].map(() => new Float32Array(rate * seconds))
    const sound = await (rendering ??= recorder.contexts[0].startRendering())
    return [sound.getChannelData(0), sound.getChannelData(1)]
  }

  // The greatest sample between two times.
  recorder.peak = async (from, to) => {
    const parts = (await channels()).map(samples => samples.subarray(from * rate, to * rate))
    return Math.max(...parts.map(part => part.reduce((most, x) => Math.max(most, Math.abs(x)), 0)))
  }

  // How strong each frequency is on the left and the right, in the quarter second from a time.
  recorder.levels = async (from, frequencies) => {
    const both = await channels(), start = Math.round(from * rate), count = rate / 4
    return frequencies.map(hertz => both.map(samples => {
      let real = 0, imaginary = 0
      for (let at = 0; at < count; at++) {
        const sample = samples[start + at] * Math.sin(Math.PI * at / count) ** 2
        real += sample * Math.cos(2 * Math.PI * hertz * at / rate)
        imaginary += sample * Math.sin(2 * Math.PI * hertz * at / rate)
      }

      return 4 * Math.hypot(real, imaginary) / count
    }))
  }
}
