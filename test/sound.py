#!/usr/bin/env python3
"""Listens to what the built page sends to the speaker, which a page test can't hear."""
import math
import re
import time

from chromium import built_site, open_tab

MUTE = "[aria-label=Mute]"

# Stands in for a device with this sample rate, and puts a recorder in front of its speaker.
EAR = """
window.AudioContext = class extends AudioContext {
  constructor(options) {
    super({ sampleRate: %d, ...options })
    window.ear = new AnalyserNode(this, { fftSize: 16384 })
    ear.connect(super.destination)
  }
  get destination() { return ear }
}

// Records from now on, by the audio thread's clock, so a busy machine doesn't bend the pitch.
window.record = async () => {
  if (window.ear?.context.state != "running") return null
  const { context, fftSize } = ear
  const end = context.currentTime + 0.15 + fftSize / context.sampleRate
  while (context.currentTime < end) await new Promise(done => setTimeout(done, 20))
  const samples = new Float32Array(fftSize)
  ear.getFloatTimeDomainData(samples)
  return { rate: context.sampleRate, samples: [...samples] }
}
"""


def listen(tab):
    """The frequency that's sounding, or a word for why there's none."""
    recording = tab.evaluate("record()")
    if recording is None:
        return "not started"
    samples = recording["samples"]
    peak = max(map(abs, samples))
    if peak < 0.001:
        return "silence"

    # Times the swings from well below zero to well above it, as a simple tuner would.
    threshold, rises, is_low = peak / 4, [], False
    for at, sample in enumerate(samples):
        if sample < -threshold:
            is_low = True
        elif sample > threshold and is_low:
            rises.append(at - (sample - threshold) / (sample - samples[at - 1]))
            is_low = False
    if peak < 0.05 or len(rises) < 100:
        return "something faint"
    return (len(rises) - 1) * recording["rate"] / (rises[-1] - rises[0])


def agrees(heard, wanted):
    if isinstance(heard, str) or isinstance(wanted, str):
        return heard == wanted
    return abs(1200 * math.log2(heard / wanted)) < 1


def expect_sound(tab, what, wanted):
    """A change takes a moment to reach the audio thread, and the last note has to die away."""
    deadline = time.monotonic() + 20
    while not agrees(heard := listen(tab), wanted):
        if time.monotonic() > deadline:
            raise SystemExit(f"{what}: expected {wanted}, but heard {heard}")
        time.sleep(0.05)
    print(f"{what}: {heard}")


def hertz_in(text):
    return float(re.search(r"([\d.]+) Hz", text)[1])


def expect_note(tab, what, hertz):
    expect_sound(tab, what, hertz)
    [tuner] = tab.texts(".tuner")
    if hertz_in(tuner) != hertz:
        raise SystemExit(f"{what}: heard {hertz} Hz, but the tuner shows {tuner!r}")


def every_card_sounds_its_pitch(tab):
    tab.start_from("A tin whistle in D")

    # A card's fingers stay down after its puff, so a steady breath gives time to listen.
    tab.click(".mouth button.toggle")
    for part, breath in [("#blown-normally", 0.45), ("#blown-hard", 0.76)]:
        for kind in ["mousePressed", "mouseReleased"]:
            tab.mouse(kind, "#breath", height=breath)
        while len(cards := tab.texts(f"{part} button.note-card")) != 10:
            time.sleep(0.05)
        for index, card in enumerate(cards):
            tab.click(f"{part} button.note-card", index)
            expect_note(tab, f"the card for {card.split()[0]}", hertz_in(card))


def the_keys_blow_and_mute_silences(tab):
    # A browser doesn't count Shift as a reason to allow sound, so Space has to ask again.
    tab.key("keyDown", "Shift", "ShiftLeft")
    tab.key("keyDown", " ", "Space")
    expect_note(tab, "a hard breath", 1174.7)
    tab.key("keyUp", "Shift", "ShiftLeft")
    expect_note(tab, "a normal breath", 587.3)
    tab.click(MUTE)
    expect_sound(tab, "muted", "silence")
    tab.key("keyDown", "Shift", "ShiftLeft")
    expect_sound(tab, "a new note while muted", "silence")
    tab.click(MUTE)
    expect_note(tab, "no longer muted", 1174.7)
    tab.key("keyUp", " ", "Space")
    expect_sound(tab, "the breath let go", "silence")


def the_pad_blows_even_after_the_browser_suspends_the_sound(tab):
    tab.mouse("mousePressed", "#breath", height=0.105)
    expect_note(tab, "a soft breath on the pad", 580.6)
    tab.mouse("mouseReleased", "#breath", height=0.105)
    expect_sound(tab, "the pad let go", "silence")
    tab.evaluate("ear.context.suspend()")
    tab.mouse("mousePressed", "#breath", height=0.9)
    expect_note(tab, "a hard breath after a suspension", 1174.7)


with built_site() as site:
    for check, sample_rate in [
        (every_card_sounds_its_pitch, 44_100),
        (the_keys_blow_and_mute_silences, 48_000),
        (the_pad_blows_even_after_the_browser_suspends_the_sound, 32_000),
    ]:
        with open_tab(site, EAR % sample_rate) as tab:
            check(tab)
