// A WAV file with one channel of 16-bit samples.
pub fn encode(samples: [F32], sample_rate: u32) -> List<u8> {
  // The sizes in the header are those of what follows them.
  claim result.size == 44 + 2 * samples.size
  claim little_endian(result[4..8]) == result.size - 8
  claim little_endian(result[40..44]) == result.size - 44
  claim little_endian(result[24..28]) == sample_rate
  claim little_endian(result[28..32]) == 2 * sample_rate

  data_size = u32(2 * samples.size)
  var file = List<u8>()
  file.extend("RIFF")
  file.put_le32(36 + data_size)
  file.extend("WAVEfmt ")
  file.put_le32(16)  // The size of the six fields that follow.
  file.put_le16(1)   // The samples aren't compressed.
  file.put_le16(1)   // Channels.
  file.put_le32(sample_rate)
  file.put_le32(2 * sample_rate)  // Bytes a second.
  file.put_le16(2)                // Bytes a sample.
  file.put_le16(16)               // Bits a sample.
  file.extend("data")
  file.put_le32(data_size)
  for sample in samples {
    file.put_le16(u16.wrap((F64(sample) * 32_767.0).round().to_int_clamped(-32_767, 32_767)))
  }

  file
}

expect encode([0.0, 1.0, -2.0], 8000)[..40] == concat([
  "RIFF", [42, 0, 0, 0], "WAVE",
  "fmt ", [16, 0, 0, 0], [1, 0, 1, 0], [0x40, 0x1f, 0, 0], [0x80, 0x3e, 0, 0], [2, 0, 16, 0],
  "data",
])

expect encode([0.0, 1.0, -2.0], 8000)[40..] == [6, 0, 0, 0, 0, 0, 0xff, 0x7f, 0x01, 0x80]
