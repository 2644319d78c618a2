// A sound level meter for real_sound.mjs. It shares no code with the page.

// Returns the power in each bin of a recording, whose length is a power of two.
export function spectrumOf(samples, rate) {
  const size = samples.length
  const hann = (i) => 0.5 - 0.5 * Math.cos(2 * Math.PI * i / size)
  const bins = transform(samples.map((sample, i) => [sample * hann(i), 0])).slice(0, size / 2)

  // The Hann window keeps 3/8 of the power, and half of that is in the mirrored bins.
  const powers = bins.map(([real, imaginary]) => (real ** 2 + imaginary ** 2) * 16 / 3 / size ** 2)
  return { powers, binWidth: rate / size }
}

function transform(values) {
  const half = values.length / 2
  if (half < 1) return values
  const [evens, odds] = [0, 1].map((parity) => transform(values.filter((_, i) => i % 2 === parity)))
  return values.map((_, i) => {
    const even = evens[i % half], odd = odds[i % half]
    const cos = Math.cos(-Math.PI * i / half), sin = Math.sin(-Math.PI * i / half)
    return [even[0] + odd[0] * cos - odd[1] * sin, even[1] + odd[0] * sin + odd[1] * cos]
  })
}

// The A-weighted level, in decibels from full scale.
export function aWeightedLevel({ powers, binWidth }) {
  const weight = (f2) => (12194 ** 2 * f2 ** 2 / (f2 + 20.6 ** 2) / (f2 + 12194 ** 2)) ** 2
    / (f2 + 107.7 ** 2) / (f2 + 737.9 ** 2)
  return decibels(powers.reduce((sum, power, bin) => sum + power * weight((bin * binWidth) ** 2), 0)) + 2
}

// How many decibels the spectrum stands above its surroundings at this frequency.
export function prominence({ powers, binWidth }, hertz) {
  const within = (share) => powers
    .slice(Math.round(hertz * (1 - share) / binWidth), Math.round(hertz * (1 + share) / binWidth) + 1)
    .sort((a, b) => a - b)
  const around = within(0.25)
  return decibels(within(0.005).at(-1) / around[around.length >> 1])
}

function decibels(power) {
  return 10 * Math.log10(power)
}
