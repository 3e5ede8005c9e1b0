<!-- A made-up strong-motion station. -->
<Network code="XX"><Station code="PALU">
<Channel code="HNZ" locationCode="10"
  startDate="2026-09-02T00:00:00">
<Response>
  <InstrumentSensitivity>
    <Value>427819</Value>
    <Frequency>1</Frequency>
  </InstrumentSensitivity>
  <Stage number="1">
    <PolesZeros>
      <InputUnits><Name>m/s</Name></InputUnits>
      <OutputUnits><Name>V</Name></OutputUnits>
      <PzTransferFunctionType>
        LAPLACE (RADIANS/SECOND)
      </PzTransferFunctionType>
      <NormalizationFactor>2.45957e13</NormalizationFactor>
      <NormalizationFrequency>1</NormalizationFrequency>
      <Pole><Real>-981</Real><Imaginary>1009</Imaginary></Pole>
      <Pole><Real>-981</Real><Imaginary>-1009</Imaginary></Pole>
      <Pole><Real>-3290</Real><Imaginary>1263</Imaginary></Pole>
      <Pole><Real>-3290</Real><Imaginary>-1263</Imaginary></Pole>
    </PolesZeros>
    <StageGain><Value>1.02</Value><Frequency>1</Frequency></StageGain>
  </Stage>
  <Stage number="2">
    <Coefficients>
      <InputUnits><Name>V</Name></InputUnits>
      <OutputUnits><Name>count</Name></OutputUnits>
    </Coefficients>
    <StageGain><Value>419430</Value><Frequency>1</Frequency></StageGain>
  </Stage>
</Response>
</Channel></Station></Network>
